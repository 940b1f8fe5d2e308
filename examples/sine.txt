# A series for the sine, after the angle has been reduced. The range includes 0, so the goal is
# absolute. The bound is on rounding alone: the series itself is taken as the true result.
precision 13
rounding truncate
goal absolute 5e-12

input degrees in [0, 45] digits 10

x = degrees * 0.01745329251994329577
s = x * x
sine = x * (1 - s/6 * (1 - s/20 * (1 - s/42 * (1 - s/72 * (1 - s/110)))))
