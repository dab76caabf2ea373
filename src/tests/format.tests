// How a workload's text is read, from the command's side. parser.tests has the details.
import server/scenarios
import ../main { expect_refusal, expect_report }

test "a # in a guest's name doesn't hide its settings" with scenarios {
  workload = """
    cores 2
    duration 1s
    guest ward#1 vcpus 2 weight 300
      tasks 2: compute 5ms
    guest hall vcpus 2
      tasks 2: compute 5ms
    """
  expected = """
    2 cores for 1000.000 ms, 100.0% busy. Times are in ms.

    guest   weight  vcpus  share   charged   running    stolen  halted  rounds
    ward#1     300      2  75.0%  1500.000  1500.000   500.000   0.000     300
    hall       100      2  25.0%   500.000   500.000  1500.000   0.000     100

    guest    spun  wasted  stalled  exits  donations  hits
    ward#1  0.000    0.0%    0.000      0          0     0
    hall    0.000    0.0%    0.000      0          0     0
    """
  expect_report("", workload, expected)
}

test "a # starts a comment only where it starts a word" with scenarios {
  workload = """
    #Two wards
    cores 4 #all of them
    duration 1s\t# one second
    guest ward#1 vcpus 2 # weight 300
      tasks 1: compute 1ms, lock book#1 3ms
      tasks 1: compute 1ms, lock book#2 3ms
    guest ward#2 vcpus 2
      #tasks 1: compute 1s
      tasks 2: compute 1ms, lock book#1 3ms #, sleep 1s
    """
  expected = """
    4 cores for 1000.000 ms, 100.0% busy. Times are in ms.

    guest   weight  vcpus  share   charged   running  stolen  halted  rounds
    ward#1     100      2  50.0%  2000.000  2000.000   0.000   0.000     500
    ward#2     100      2  50.0%  2000.000  2000.000   0.000   0.000     333

    guest      spun  wasted  stalled  exits  donations  hits
    ward#1    0.000    0.0%    0.000      0          0     0
    ward#2  667.000   33.4%    0.000  33150          0     0
    """
  expect_report("", workload, expected)
}

test "a # straight after a number is a mistake" with scenarios {
  workload = """
    cores 2
    duration 1s
    guest ward vcpus 2#two
      tasks 2: compute 5ms
    """
  expect_refusal(workload, "line 3: expected a number from 1 to 65536, but found '2#two'")
}
