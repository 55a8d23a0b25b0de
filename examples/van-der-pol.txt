# Van der Pol's oscillator, followed for a little over one period.
x' = y
y' = (1 - x^2)*y - x

start x in [1.25, 1.55]
start y in [2.35, 2.45]

target x in [1.75, 1.95]
target y in [0.75, 1.35]

time 7
