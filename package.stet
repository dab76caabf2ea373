stet 55 sha384:26ddffcae810c9e652173bd82c143449b901fbec22662ef3d37be99e9c436ea6b13803723d2f2c6d0cbd96cded67af8a

// All that this program may access. If its code needs more, stet check says what to add.
limits src/main.stet
  may read args
  // The host can't reach a guest's private state. Only the simulated hardware calls both.
  only src/vm may use src/kernel.stet
  only src/kernel may use src/alarms.stet, src/spinlock.stet, src/task.stet
  only src/vm may use src/tenant.stet
  only src/machine may use src/host.stet
  only src/machine, src/simulation may use src/vm.stet
  only src/simulation may use src/machine.stet
  only src/main may use src/simulation.stet
  // A guest's virtual machine, where turns are donated, can't reach anyone's credits.
  only src/host may use src/account.stet
