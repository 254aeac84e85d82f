draw A
1 recent draw, 4 seen once
optimistic yield 19
1 in both, 6 in A, 1 in B
similarity 0.125
sources A and B
8 items
g seen 2 times, credited to A
that source has already been added
draw B
