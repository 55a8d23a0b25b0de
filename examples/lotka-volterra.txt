# This claim is false: after about one cycle, the prey can be below 0.9.
prey' = 2*prey*(1 - predators)
predators' = -predators*(1 - prey)

start prey in [0.95, 1.05]
start predators in [2.95, 3.05]

target prey in [0.9, 1.3]

time 5.488
