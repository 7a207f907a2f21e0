43.97 44.97 44.93 44.99 250 44.94 43.95 44.93 45.01 45.0 44.97 45.04 45.0 44.93 44.98 44.94 45.06 44.94 45.01 44.99 43.96 46.03 44.95 44.95 45.01 45.0 44.06 45.05 45.01 44.97
45.05 45.01 45.95 44.09 250 44.97 43.96 44.94 45.05 44.99 45.01 44.99 44.97 44.96 44.94 45.93 45.01 43.98 45.97 45.0 44.88 44.92 45.0 44.99 45.02 45.01 45.04 46.06 45.07 44.95
43.96 46.01 44.95 44.02 250 44.95 45.06 44.0 44.98 44.98 45.05 43.89 45.02 45.04 45.97 44.02 44.99 44.95 44.93 44.93 45.99 44.95 45.0 45.94 45.06 45.01 45.07 44.96 45.0 44.95
46.01 44.96 46.01 45.01 250 44.94 44.95 44.93 45.0 44.97 44.96 45.01 44.94 44.99 45.0 45.05 44.98 44.99 46.08 46.02 45.04 45.01 45.04 45.02 44.93 45.06 44.98 45.02 45.05 45.04
45.02 45.0 45.04 46.03 250 45.06 45.04 44.95 44.98 44.97 44.99 45.02 45.13 45.04 46.08 43.96 44.98 44.92 44.96 45.0 45.0 45.92 45.01 44.95 45.0 43.88 45.98 44.93 45.99 45.01
46.02 44.95 45.0 44.98 250 44.98 44.99 44.99 45.04 45.95 44.97 45.97 44.98 44.01 46.05 44.02 44.9 45.0 44.89 44.98 45.0 45.02 44.96 45.02 45.07 44.89 45.01 45.98 44.92 45.0
44.94 44.99 44.02 45.05 250 45.01 44.95 45.0 45.05 45.03 46.06 44.97 44.97 44.95 45.11 44.06 45.02 44.97 44.98 45.07 44.98 45.06 44.98 44.01 44.96 44.0 44.88 45.07 45.0 44.96
45.0 45.98 45.0 43.92 250 44.97 43.99 45.05 45.95 45.01 45.1 46.1 44.93 45.09 44.06 45.04 45.02 45.93 44.94 46.06 45.04 45.0 45.04 43.97 45.94 44.03 45.03 45.04 44.98 44.99
44.97 45.0 44.98 44.98 250 44.98 45.02 45.03 45.03 44.98 45.9 45.0 45.01 44.98 44.95 44.96 45.05 46.05 45.04 44.94 45.0 45.08 45.01 45.0 45.03 44.96 44.96 46.07 44.03 45.05
45.07 46.0 45.01 44.99 250 44.98 45.04 44.03 45.1 44.99 43.99 45.0 44.97 44.94 45.01 45.05 44.98 45.09 45.12 45.0 44.96 45.0 44.96 45.01 43.96 45.09 45.04 44.94 45.04 45.01
44.95 44.98 44.99 45.04 250 44.94 44.97 45.04 44.97 44.91 44.98 44.99 45.01 44.96 44.96 46.07 45.0 45.02 44.02 45.02 44.98 45.05 44.94 45.06 45.99 45.09 45.06 44.95 45.02 45.02
43.97 45.05 45.0 44.95 250 45.01 46.05 44.91 45.03 44.95 45.03 45.07 44.94 44.97 45.0 45.01 46.01 45.04 45.0 44.96 44.94 45.05 44.98 46.11 44.99 45.06 44.99 43.88 44.05 44.98
45.0 44.98 44.91 44.04 250 45.02 44.97 45.03 45.93 45.9 44.93 45.0 45.03 45.01 44.02 45.05 45.1 45.0 44.99 45.02 43.92 44.96 45.06 45.02 44.97 44.96 45.09 44.93 44.95 44.97
45.07 44.0 44.97 45.02 250 44.98 44.96 44.94 44.95 44.93 45.05 45.05 45.95 44.98 45.02 45.0 44.98 44.95 45.04 45.02 44.08 44.93 45.99 44.98 44.95 44.97 44.02 45.01 44.96 45.93
45.03 45.03 45.04 45.03 250 44.95 45.06 44.97 45.05 46.02 46.03 46.06 45.97 45.03 45.93 44.99 44.96 44.97 43.97 44.99 46.03 45.99 44.97 46.08 45.0 45.0 44.98 45.03 45.0 45.0
46.02 44.97 46.01 44.96 250 43.98 44.96 45.01 44.95 44.05 45.01 45.01 45.02 44.95 43.94 44.99 44.97 44.97 43.98 45.05 44.97 45.05 45.02 44.94 46.0 45.05 44.97 44.96 44.99 44.99
44.97 44.99 44.95 45.02 250 45.06 44.9 45.01 45.0 44.9 44.96 44.99 46.08 43.96 45.0 45.03 45.03 44.97 46.01 43.95 45.05 45.09 44.91 44.97 46.06 44.94 44.93 45.9 45.03 45.03
44.07 45.0 44.94 45.03 250 45.0 45.0 45.02 44.97 44.99 44.95 43.93 44.99 45.97 44.01 45.01 44.95 46.03 44.03 44.95 44.93 45.06 45.03 45.08 45.05 44.95 45.04 46.01 45.0 44.01
45.0 46.08 44.97 44.95 250 44.98 44.91 45.97 44.96 44.98 44.99 45.0 44.94 45.03 45.04 45.03 44.98 44.96 46.01 44.98 45.07 46.02 45.95 44.98 44.97 44.98 44.99 44.02 44.99 44.97
46.02 43.97 45.0 44.92 250 45.04 45.03 44.05 45.06 44.97 43.94 46.0 45.01 43.99 44.0 45.04 45.05 43.94 44.95 45.01 44.99 44.98 45.0 45.04 44.1 44.95 46.03 45.04 45.01 44.96
44.99 45.01 45.93 44.91 250 44.97 45.03 45.0 44.99 45.01 44.95 45.99 43.95 45.05 44.07 43.91 45.0 44.92 45.0 44.93 45.02 44.95 45.02 44.06 45.03 45.0 44.95 45.01 46.04 45.0
45.09 45.01 44.99 43.98 250 44.89 44.95 45.08 45.04 45.04 45.01 44.99 45.0 44.96 44.99 44.99 45.03 45.01 45.04 44.91 43.99 45.01 44.96 44.99 44.94 46.01 45.02 44.98 45.0 44.99
45.09 45.09 45.99 45.04 250 45.98 45.01 45.02 45.06 45.07 44.94 44.98 45.05 46.07 45.05 44.97 45.0 45.01 45.0 45.01 44.89 44.99 46.06 45.99 44.96 43.95 45.07 45.05 44.98 43.96
44.99 45.0 46.02 44.96 250 45.07 44.94 45.07 45.05 46.03 44.06 45.03 44.99 45.04 44.98 44.96 43.99 44.97 44.99 44.05 45.04 44.89 44.05 44.98 44.99 45.01 45.05 45.0 45.03 45.98
45.01 45.06 45.0 44.96 250 44.99 45.09 44.99 44.94 44.94 44.98 45.04 43.95 44.98 44.99 45.0 44.92 45.03 45.02 44.96 45.05 44.99 44.99 43.94 44.94 44.99 45.03 44.97 44.97 44.97
45.03 45.02 44.97 45.04 250 44.98 45.02 45.05 45.04 45.02 45.03 44.03 44.99 44.98 45.02 44.98 45.07 45.06 44.07 43.94 44.95 45.01 43.97 45.01 43.93 44.98 44.92 45.98 44.94 45.08
45.03 45.92 45.02 44.97 250 45.07 43.97 45.04 44.94 45.97 44.96 45.02 45.93 45.99 45.01 45.04 43.91 44.98 45.03 45.01 46.0 45.02 44.97 45.02 46.04 44.96 45.05 44.95 45.9 44.9
45.01 43.93 44.99 44.99 250 44.96 45.02 45.01 44.92 44.09 43.94 44.95 45.0 46.06 44.07 44.96 45.01 45.0 44.93 45.01 44.99 44.94 44.98 45.02 46.02 46.07 46.05 44.99 45.0 44.96
45.05 44.97 45.06 44.99 250 45.03 44.93 45.03 44.98 45.08 44.96 44.97 44.99 44.96 45.0 45.05 45.91 47.0 47.99 48.01 46.0 45.99 44.98 43.88 45.0 44.95 44.92 43.99 44.99 44.98
44.96 44.99 44.92 45.02 250 44.97 45.03 44.04 44.95 45.02 45.03 44.91 45.05 45.03 45.04 46.04 47.01 52.89 57.98 56.01 51.03 46.04 45.01 45.09 44.0 44.96 43.95 45.01 46.03 44.93
44.99 44.99 45.02 44.98 250 44.99 44.92 45.01 44.97 44.97 44.95 45.04 44.96 45.01 44.95 44.94 50.0 60.99 73.97 69.02 54.94 48.0 46.05 44.97 43.99 44.95 45.01 44.95 45.02 45.04
45.02 46.02 45.01 44.96 250 45.91 45.06 45.91 44.01 44.89 44.99 43.95 45.02 43.97 45.99 46.03 49.98 62.04 75.05 71.89 56.93 47.01 44.97 45.03 44.97 45.92 45.03 45.04 44.95 46.02
46.02 45.02 44.99 45.11 250 44.95 45.06 43.93 45.02 45.03 45.03 45.08 45.94 43.99 44.95 43.94 48.03 53.95 60.91 59.06 50.99 45.97 44.97 44.92 44.99 45.02 45.07 44.94 44.95 45.02
45.02 45.04 45.05 46.07 250 45.06 44.91 44.98 44.91 45.92 45.08 45.07 44.99 45.04 45.01 44.99 45.07 47.91 48.97 48.03 45.95 44.93 44.92 45.11 45.05 45.98 45.05 44.99 44.07 44.97
44.9 46.1 45.06 45.02 250 43.98 45.93 43.99 45.02 45.97 45.99 44.96 45.09 45.05 45.05 45.07 45.99 45.0 46.12 44.98 45.02 45.94 44.98 45.98 43.99 44.04 45.0 44.96 44.99 45.03
45.02 45.04 44.99 43.96 250 44.95 44.99 45.01 45.0 44.99 45.04 45.02 44.97 45.11 45.02 45.91 45.01 45.07 46.02 44.98 45.99 45.02 43.98 44.95 44.99 45.98 45.04 45.0 46.0 43.95
45.06 44.98 45.05 45.02 250 45.03 45.07 45.05 45.03 44.99 44.98 44.99 45.0 43.98 44.98 44.95 45.94 44.92 45.09 45.03 45.01 45.02 45.02 45.05 44.02 44.84 45.03 45.03 44.89 45.03
44.87 45.03 45.02 44.05 250 44.96 45.06 45.07 44.0 45.02 44.97 45.01 45.03 44.96 45.98 45.03 44.96 45.04 45.01 44.06 45.03 44.98 46.03 46.02 44.94 45.06 45.02 43.94 44.96 45.04
45.07 45.05 44.88 45.0 250 43.92 44.99 44.02 45.02 45.11 44.89 44.96 44.94 45.02 45.01 45.05 45.06 46.08 45.94 45.01 44.98 44.98 44.98 44.97 45.05 45.01 43.96 44.98 44.01 45.0
45.05 45.02 45.08 45.03 250 45.94 45.03 45.04 44.9 44.04 44.99 45.06 45.02 45.01 43.96 45.03 44.02 44.94 45.03 44.99 45.02 45.05 45.06 45.03 44.97 44.99 46.11 45.07 44.98 44.98
43.94 45.01 44.0 44.08 250 46.01 45.93 46.1 46.0 44.9 44.96 45.02 45.0 43.99 45.02 45.03 46.09 44.97 44.92 45.06 45.02 45.95 45.01 45.06 44.02 44.93 44.99 44.93 43.97 44.93
45.05 44.96 45.0 45.0 250 44.91 44.98 44.98 44.96 45.0 45.97 45.02 44.96 44.98 45.11 44.94 44.94 44.97 45.08 45.96 46.03 45.03 45.03 45.02 45.03 46.06 45.07 45.04 44.93 44.91
44.88 45.07 45.02 46.06 250 45.08 45.09 43.98 44.94 45.03 44.91 45.03 45.06 45.05 46.06 45.95 45.0 44.92 44.99 45.0 44.98 45.0 45.08 45.09 45.0 44.03 44.93 44.98 43.88 44.96
45.04 44.9 45.0 45.03 250 45.06 45.02 45.04 45.13 45.96 44.99 44.06 45.03 45.03 43.96 44.98 44.97 45.03 45.0 45.07 45.0 45.1 45.0 45.05 45.0 45.94 45.0 44.96 44.96 44.95
44.06 44.96 44.95 45.01 250 45.02 45.02 44.96 45.0 45.01 44.02 43.99 45.05 44.04 44.93 45.04 44.99 45.08 45.07 45.03 45.09 46.03 45.04 44.95 45.12 44.97 45.01 45.96 44.96 45.02
46.04 45.02 45.07 44.99 250 46.04 46.03 43.99 45.02 44.92 45.99 44.92 45.02 44.98 45.97 44.99 44.98 46.09 45.02 45.02 44.93 45.02 44.96 45.04 44.97 45.05 45.03 44.03 44.96 45.01
45.04 45.01 45.0 43.95 250 45.01 44.02 45.99 44.9 45.02 45.05 45.03 45.04 45.06 43.94 44.99 44.99 44.97 45.0 46.0 44.96 44.97 46.05 45.1 45.02 44.99 44.06 45.04 44.99 44.93
44.98 44.93 44.99 44.98 250 44.95 44.96 45.04 44.96 46.02 45.0 45.07 45.05 45.0 44.96 45.07 45.01 44.96 45.08 44.97 45.04 45.01 45.04 45.02 45.04 44.95 46.01 45.0 45.05 43.93
46.04 44.99 46.05 44.9 250 46.06 45.02 45.96 44.97 45.07 44.96 43.92 44.96 43.97 45.08 44.99 44.87 44.93 44.99 44.87 45.06 45.0 45.07 45.01 44.98 45.98 45.02 43.98 45.03 44.96
45.01 45.08 44.93 44.99 250 44.98 45.07 44.98 45.05 45.01 44.07 44.92 44.92 44.97 45.06 45.03 44.96 45.03 45.01 45.97 44.99 45.01 44.97 44.96 44.97 44.93 46.04 44.96 44.96 45.01
45.86 43.89 45.0 44.93 250 44.98 46.05 43.98 46.02 45.02 45.01 46.08 45.07 44.9 44.14 45.01 45.0 45.02 45.0 45.02 44.97 44.94 44.91 44.99 43.94 45.01 44.02 45.01 45.01 45.01
46.05 45.04 44.94 45.0 250 44.93 44.96 44.95 43.97 43.94 45.02 46.0 45.03 44.95 45.03 45.02 44.01 46.04 43.96 45.03 45.99 44.97 44.86 45.02 45.01 44.96 46.1 44.97 44.95 44.99
44.95 45.03 44.99 45.01 250 44.94 45.04 44.01 44.97 45.06 43.95 44.96 45.0 45.05 45.01 45.03 43.97 44.93 45.01 44.98 44.0 44.07 44.94 46.02 44.96 44.9 45.03 44.04 45.1 45.09
44.03 45.02 44.91 44.97 250 44.92 44.99 45.04 45.07 44.99 43.99 45.05 44.92 45.01 45.98 46.05 44.97 44.95 45.02 45.02 44.96 44.98 45.03 44.95 45.04 45.88 45.02 45.0 45.01 45.07
44.93 44.95 45.03 44.98 250 45.14 44.93 44.97 44.98 45.0 44.94 43.95 46.04 44.95 44.96 44.96 45.94 45.04 45.05 44.03 45.02 45.05 44.99 45.05 45.02 45.07 45.0 45.95 44.04 44.98
45.01 44.94 45.0 45.07 250 44.95 45.92 45.01 44.98 45.0 45.02 45.0 44.94 44.97 44.95 46.02 44.09 44.96 45.01 46.02 45.01 44.94 44.94 44.97 44.9 44.98 44.98 44.01 46.03 44.96
44.98 45.02 45.06 44.08 250 45.02 46.08 45.11 45.96 45.03 45.1 44.06 45.06 46.11 45.06 45.04 44.98 44.94 45.08 44.96 45.02 46.06 44.92 45.02 45.03 45.0 45.06 45.04 45.02 44.92
45.03 45.06 44.99 45.05 250 45.92 45.06 44.04 44.04 44.98 46.05 45.08 45.95 45.04 44.99 44.0 45.05 45.03 44.96 45.06 44.97 45.06 44.97 45.93 45.09 45.02 45.96 44.07 45.05 44.08
45.98 45.01 45.04 44.94 250 45.02 46.07 44.04 44.96 45.0 44.98 45.02 45.01 44.98 45.01 44.99 44.94 43.94 44.96 45.02 44.95 46.03 43.96 45.01 44.91 44.99 44.93 44.94 44.97 45.02
45.02 43.97 45.0 44.04 250 44.02 46.07 45.0 44.98 44.98 45.08 45.03 44.99 45.0 45.08 44.97 44.0 45.05 45.07 45.99 45.0 44.96 45.08 44.87 44.99 45.02 45.03 45.0 45.07 44.99
