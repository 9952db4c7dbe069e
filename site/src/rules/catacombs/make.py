# Prints a catacomb of 150 measured cells, each about 3 x 2.5. Each opens off one of the six before it,
# and some have a second way in. The four seeds in this folder once froze the page, even with a pin.
#
#     python3 make.py 0 > seed_0.csv
import random
import sys

random.seed(int(sys.argv[1]))
r = random.random
print("R0,6,2")
for i in range(1, 150):
    doors = {max(0, i - 1 - int(6 * r())) for _ in range(1 + (r() < .3))}
    print(f"R{i},{2.7 + .6 * r():.2f},{2.2 + .6 * r():.2f}," + ";".join(f"R{d}" for d in sorted(doors)))
