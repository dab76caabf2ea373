# Four towns share a server with six cores.
cores 6
duration 10s
slice 10ms
spin-window 20us

# Property tax is due, and every payment goes through one ledger.
guest ashford vcpus 8 weight 300
  tasks 8: compute 100us..300us, lock ledger 20us..40us

# Permits, with two locks and other kernel work that can mislead the host.
guest brookfield vcpus 6 weight 200
  tasks 4: compute 200us..600us, syscall 50us..150us, lock permits 30us..80us
  tasks 4: compute 100us..400us, lock inspections 20us..60us, syscall 40us

# Payroll only computes.
guest carlow vcpus 2 weight 100
  tasks 2: compute 5ms

# The library's catalog is mostly idle.
guest dunmore vcpus 2 weight 100
  tasks 3: sleep 20ms..80ms, compute 1ms..3ms, lock catalog 50us
