# The phone wakes at 5 ms, while the light town is in its grace. Interrupting the heavy town then
# would put it behind its twin, so the phone waits until 7 ms.
cores 2
duration 10ms
grace 3ms

guest light weight 100
  tasks 1: compute 1s

guest heavy weight 200
  tasks 1: compute 1s

guest desk boost 1ms
  tasks 1: sleep 3ms, compute 1ms, sleep 1s

guest phone boost 4ms
  tasks 1: sleep 5ms, compute 4ms, sleep 1s
