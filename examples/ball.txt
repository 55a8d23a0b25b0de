# This claim is false: a ball that's thrown upward at 10.1 peaks at 6.1005.
h' = v
v' = -10

start h in [1, 1]
start v in [9.9, 10.1]

always h <= 6.1

time 2
