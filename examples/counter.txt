# A counter shares two cores with batch work.
cores 2
duration 10s
slice 30ms

guest payroll vcpus 4
  tasks 4: compute 5ms

guest counter weight 1000 boost 1ms
  tasks 1: sleep 2ms, compute 100us
