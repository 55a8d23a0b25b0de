# A small box goes once around a circle, and keeps clear of the square inside it.
x' = y
y' = -x

start x in [0.99, 1.01]
start y in [-0.01, 0.01]

always x^2 + y^2 in [0.95, 1.05]
never x in [-0.65, 0.65] and y in [-0.65, 0.65]
always x <= -0.5 during [2.2, 4]
always y <= -0.98 and x >= -0.02 during [1.57, 1.57]

time 6.28
