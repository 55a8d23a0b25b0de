# A small box on the Lorenz attractor crosses to the other wing, and comes back.
x' = 10*(y - x)
y' = x*(28 - z) - y
z' = x*y - 8/3*z

start x in [14.999, 15.001]
start y in [14.999, 15.001]
start z in [35.999, 36.001]

target x in [3.42, 3.46]
target y in [5.2, 5.4]
target z in [15.5, 15.7]

time 2
