44.97 44.01 44.99 45.01 44.06 45.01 44.94 44.93 44.01 44.89 45.03 45.09 44.94 46.07 45.0 45.0 45.98 43.97 45.0 44.0 44.96 45.96 45.96 44.99 44.99 44.97 44.04 44.91 45.99 43.93 44.01 45.07 44.98 45.96 45.01 44.94 44.97 45.01 45.02 44.01 46.09 44.91 44.98 45.01 44.95 46.06 44.95 46.03
45.09 45.95 45.08 44.02 44.99 44.98 44.04 44.98 45.05 45.0 44.95 44.06 45.02 43.98 46.02 45.06 44.99 44.99 45.04 45.04 45.05 45.02 45.05 44.99 43.95 44.97 44.95 44.95 45.0 44.03 45.99 44.96 46.04 44.03 44.95 45.04 45.03 45.01 44.9 43.94 45.98 44.98 45.98 44.94 44.03 45.04 46.06 44.96
45.01 44.91 45.04 45.05 43.95 43.99 45.0 46.03 45.08 45.11 45.06 44.98 45.0 44.99 45.0 45.94 46.08 45.06 46.01 44.96 45.01 45.07 45.02 44.1 44.98 44.99 44.07 46.0 45.02 45.03 44.93 44.91 45.0 44.99 45.01 43.94 46.05 45.06 44.96 44.95 45.03 45.93 45.06 44.93 44.94 44.85 46.05 46.01
45.01 45.05 44.95 43.99 45.02 44.93 44.09 44.02 46.03 45.0 44.96 44.95 45.0 45.97 44.97 45.01 43.95 45.03 43.91 45.04 45.02 44.95 44.96 44.98 44.98 45.01 45.0 44.99 44.95 45.06 45.05 46.03 45.0 44.93 44.03 46.08 44.96 43.94 45.03 45.06 44.01 45.06 44.93 45.02 45.01 45.01 44.96 44.95
45.0 45.03 45.02 45.02 44.99 45.09 45.01 45.01 45.01 44.96 45.09 45.98 44.14 45.07 45.01 44.03 44.98 45.0 44.04 44.94 46.01 43.99 46.01 46.96 44.99 45.07 44.94 43.92 43.99 44.96 44.94 45.06 45.05 44.97 44.92 44.01 45.02 45.07 43.89 44.01 45.02 45.95 46.02 46.03 45.07 45.09 45.02 45.96
45.05 43.98 45.01 45.01 44.99 45.04 45.04 45.04 45.05 45.04 45.03 44.0 45.98 45.0 45.03 44.97 45.06 43.99 45.03 44.0 46.12 45.0 45.0 44.99 45.04 45.93 44.98 45.02 44.96 45.99 45.08 45.08 45.04 44.92 45.95 45.95 45.0 44.92 44.95 45.03 45.02 45.04 44.97 45.04 45.13 45.07 45.05 45.02
44.9 44.93 45.08 45.01 46.02 44.03 45.01 45.02 44.91 43.97 45.03 46.03 46.06 44.01 45.0 45.0 45.99 44.98 45.0 45.05 44.98 44.95 45.03 45.05 44.11 45.03 44.02 44.99 44.94 44.95 44.01 45.98 44.98 46.1 44.94 44.96 46.0 45.04 44.96 44.06 44.03 44.99 45.0 44.91 44.96 44.93 45.06 45.03
44.97 45.0 45.03 44.93 46.03 45.97 45.04 44.96 44.05 45.04 45.04 44.96 44.98 45.06 43.93 45.01 45.01 44.94 45.1 44.98 44.01 46.1 46.01 44.04 45.0 44.97 44.92 46.07 45.0 43.99 45.09 43.99 45.02 45.07 44.98 45.0 45.01 45.09 45.96 44.92 44.94 45.02 45.01 46.0 46.05 44.97 44.95 45.02
43.94 45.0 44.86 43.94 46.04 45.07 45.04 45.11 44.03 44.98 44.99 43.99 45.08 44.99 44.0 44.0 45.07 44.06 44.94 45.06 45.07 44.96 46.01 45.02 44.96 44.99 44.03 45.04 46.05 45.07 44.99 45.04 44.94 45.01 46.05 45.05 44.01 45.03 45.02 44.05 45.92 46.02 43.85 45.02 44.97 45.06 45.05 45.03
46.04 44.96 44.94 45.04 44.99 44.99 44.05 45.98 43.97 44.99 45.02 44.96 45.02 45.02 45.97 46.05 43.98 43.99 45.99 46.0 45.02 44.03 46.08 44.12 44.95 44.03 45.04 44.98 45.12 43.95 44.94 43.99 44.98 45.01 45.93 44.94 44.02 44.91 46.0 44.99 44.98 45.04 46.02 46.0 46.05 44.08 44.98 44.89
45.04 45.05 43.97 44.9 46.01 43.99 44.96 45.02 45.0 43.98 45.99 45.0 44.93 45.07 46.02 44.0 44.92 44.91 45.08 45.03 44.98 44.99 46.0 45.02 44.95 45.11 45.02 44.99 45.01 46.05 45.1 45.0 45.03 45.01 46.07 44.93 45.02 45.0 45.01 45.0 44.97 45.03 45.02 45.16 44.95 45.04 46.03 44.93
45.1 45.03 45.0 44.92 44.97 44.96 45.99 44.05 45.01 44.95 45.0 46.0 44.95 45.94 45.03 45.07 44.98 44.98 45.06 45.0 43.91 44.91 44.96 45.09 44.97 44.94 44.98 45.04 44.98 45.0 44.99 45.03 45.0 44.97 44.94 44.95 44.0 44.91 44.98 45.12 43.98 45.15 45.01 44.0 44.02 45.96 44.95 45.01
44.01 44.91 44.99 45.01 44.92 45.01 44.93 45.0 44.92 44.0 44.98 44.85 44.91 44.04 45.01 45.04 44.92 44.04 45.02 44.02 44.98 45.94 45.04 46.03 45.97 46.07 45.0 44.99 44.04 45.03 44.97 45.02 45.03 45.01 44.93 44.01 45.0 45.11 45.06 44.98 45.07 45.98 45.05 45.92 45.06 44.94 44.95 46.0
44.11 44.99 44.01 45.08 45.07 45.08 45.01 44.07 44.93 45.04 44.9 44.99 44.97 44.92 45.04 44.97 44.97 44.96 43.91 45.0 44.01 45.07 45.0 45.98 44.9 45.04 44.89 45.0 45.0 45.02 43.98 44.97 46.0 44.89 46.05 44.97 45.05 43.97 45.0 44.96 46.0 44.96 46.01 45.01 44.94 44.02 45.05 46.0
45.01 45.08 45.02 45.13 45.02 44.99 44.98 45.08 43.94 44.99 44.96 45.11 45.03 44.95 45.08 44.97 45.02 45.05 44.97 44.94 45.95 44.99 45.01 44.98 44.93 44.95 45.03 44.99 44.96 45.02 44.07 44.97 44.95 43.93 44.97 46.05 45.02 45.08 44.91 45.0 46.04 44.95 46.05 44.96 43.98 45.01 44.95 45.04
44.93 44.91 45.0 44.99 45.06 44.99 44.93 43.98 45.06 45.02 44.96 44.98 44.96 44.96 46.03 43.97 44.95 45.05 44.94 44.95 44.95 45.0 44.99 46.07 45.05 44.99 44.99 43.95 45.01 45.94 45.05 45.09 44.94 44.93 44.99 45.07 43.99 44.98 45.97 44.97 46.02 44.91 45.02 44.98 45.92 45.01 43.98 46.06
44.95 44.96 44.04 44.99 44.96 44.98 45.01 45.95 46.01 46.02 45.06 44.94 44.04 44.91 44.98 46.02 45.04 45.06 43.97 44.94 45.04 44.99 45.02 45.1 44.98 45.01 45.02 44.99 45.07 45.98 45.0 44.02 43.95 44.95 45.97 45.06 45.98 45.99 45.03 46.02 45.0 44.04 44.95 46.1 45.08 46.02 44.99 45.07
45.03 45.04 44.98 46.02 44.96 44.93 44.99 44.94 44.96 45.03 46.01 45.1 46.01 45.02 45.09 44.01 43.94 45.0 44.96 45.98 45.12 44.0 44.9 45.96 44.02 43.99 46.0 46.03 44.98 44.97 45.07 45.02 44.96 46.05 45.04 45.04 46.07 45.0 45.01 45.96 45.05 46.05 44.99 43.97 45.09 45.03 45.01 44.97
44.94 43.98 45.07 45.01 45.07 44.02 44.97 46.03 44.99 45.03 44.03 44.95 45.08 45.01 44.92 44.99 45.0 45.0 45.01 45.0 45.93 45.92 43.9 44.96 45.04 46.07 45.04 45.08 44.01 46.11 45.03 44.96 45.04 45.05 44.02 45.04 45.04 43.98 45.92 44.98 45.09 45.04 45.0 45.05 45.0 45.02 45.08 45.09
44.97 46.03 45.01 44.96 45.97 45.03 45.04 45.98 45.01 44.9 46.06 45.98 44.04 44.97 45.09 44.94 45.01 44.92 44.98 43.89 46.04 44.99 45.07 44.96 44.94 45.07 44.91 44.9 45.12 43.98 44.94 45.9 44.96 44.91 46.01 44.9 45.95 44.92 45.01 45.02 44.95 44.02 44.96 43.91 44.99 45.0 45.0 45.02
45.0 44.02 44.97 45.01 45.07 45.03 45.01 44.98 46.05 45.0 44.97 46.02 43.99 45.93 46.04 44.99 44.94 43.93 43.91 45.94 44.98 45.01 44.97 45.02 44.99 44.04 45.07 44.97 45.08 45.02 45.01 43.99 45.06 44.91 44.96 45.11 46.04 46.02 46.06 44.99 46.0 44.9 44.96 43.98 44.94 46.01 43.99 46.0
44.97 45.06 44.95 45.06 44.95 45.0 45.0 44.1 45.03 45.08 44.98 46.04 46.01 44.95 45.89 44.98 43.99 44.02 44.98 46.04 45.05 44.04 45.06 44.98 43.96 44.03 44.9 44.98 45.91 45.03 43.97 44.96 45.0 45.1 45.92 45.08 46.02 45.02 45.11 43.94 43.92 44.91 45.04 45.95 44.99 46.02 44.96 44.96
43.89 45.07 44.02 45.03 44.99 44.05 45.01 44.93 46.06 43.98 43.99 44.0 44.96 46.04 44.94 44.08 45.0 45.06 45.07 45.01 45.06 44.95 44.97 44.04 43.94 46.02 46.01 44.97 45.01 45.04 44.96 45.11 46.03 44.96 45.01 44.96 44.91 45.0 44.99 45.01 44.91 45.03 45.95 45.1 46.02 43.99 45.06 46.03
45.98 44.92 44.92 46.01 44.98 45.08 44.99 45.03 45.05 45.04 43.96 45.04 45.0 44.94 45.01 45.0 43.97 44.99 44.07 44.0 45.06 46.01 45.98 45.0 45.04 44.95 44.97 46.1 45.05 45.05 46.93 44.05 46.01 46.0 45.02 44.99 43.91 45.02 46.01 44.98 45.04 45.02 45.02 45.09 45.08 46.05 44.96 45.0
45.05 44.98 43.99 45.03 45.06 45.03 45.0 45.01 44.98 44.99 44.05 44.96 44.01 45.07 44.92 44.94 45.07 44.94 44.98 44.96 45.03 45.06 45.11 45.01 44.97 45.06 46.02 45.05 45.07 45.01 44.98 45.03 45.03 44.99 46.0 44.99 44.94 43.94 45.02 44.96 45.96 44.95 45.01 44.99 45.07 44.94 44.99 45.14
43.96 45.05 45.98 45.08 44.04 44.97 45.05 45.02 46.07 45.06 44.94 44.03 45.03 46.01 46.03 45.98 44.01 46.06 44.98 44.98 45.98 45.0 45.05 45.05 45.09 45.02 45.04 45.01 46.0 46.05 44.97 44.99 46.06 44.98 45.98 45.1 45.99 45.08 45.03 45.02 45.04 45.07 45.01 44.95 45.04 44.84 45.02 45.04
44.98 44.96 44.99 44.91 43.98 45.95 45.04 45.01 44.94 43.89 45.99 45.01 46.01 45.0 45.02 43.99 44.99 45.03 44.01 44.98 44.94 45.01 45.06 44.97 44.96 44.92 44.02 44.91 46.0 45.04 44.04 45.0 44.91 45.04 45.07 45.02 43.92 44.96 46.02 44.97 45.05 44.91 44.88 44.91 45.07 44.98 45.02 46.0
45.0 45.05 45.09 44.99 45.01 44.97 43.93 44.98 43.94 45.97 44.98 43.99 45.03 44.97 43.91 44.93 44.88 45.04 43.89 45.01 45.05 46.02 45.0 44.06 44.99 44.91 44.96 44.94 44.94 45.02 44.97 44.96 44.05 45.0 44.96 45.95 44.9 45.09 44.97 44.93 44.97 45.0 46.07 45.01 45.0 43.92 43.9 45.08
44.94 44.95 45.08 46.01 44.96 45.02 45.98 44.01 44.89 44.97 46.0 45.92 44.99 44.93 46.04 43.93 45.0 45.11 44.98 46.05 45.95 43.95 45.07 44.97 45.95 44.0 44.04 45.98 44.02 44.97 46.03 44.96 45.08 44.91 46.01 44.99 44.94 44.01 44.03 44.92 44.9 44.99 43.99 43.99 45.94 44.93 44.89 44.97
45.01 44.97 46.02 44.03 45.08 45.03 44.02 45.04 45.05 46.05 44.94 43.99 44.03 45.04 45.94 44.91 44.9 44.99 44.92 43.87 44.98 45.01 44.99 45.07 44.96 45.04 45.03 44.92 44.01 46.06 43.91 45.01 45.11 45.0 45.1 45.0 43.97 44.99 44.99 44.96 44.99 43.99 45.06 45.02 45.01 46.07 46.05 45.98
44.93 44.99 45.05 45.05 43.92 46.02 44.98 44.93 45.07 45.02 46.07 46.05 46.06 45.98 44.97 45.02 45.04 45.07 44.97 45.06 44.87 44.02 45.05 44.0 43.95 44.96 45.03 44.93 45.02 45.1 45.0 45.09 44.91 46.14 46.03 44.94 45.06 45.02 45.06 45.1 44.96 45.0 45.06 44.99 45.95 45.03 43.99 44.9
45.09 45.01 46.01 45.88 45.04 44.97 44.04 44.99 44.0 46.07 45.05 45.04 44.01 44.96 45.96 44.97 45.0 44.95 45.05 45.05 45.0 45.04 45.95 44.88 45.06 44.99 44.93 44.96 45.99 44.99 44.0 44.87 45.01 43.99 45.01 45.03 45.01 44.94 45.04 46.01 44.93 46.04 46.01 45.01 44.96 45.09 44.97 45.09
45.95 45.9 45.01 44.96 44.97 45.0 45.02 44.97 43.99 44.01 45.05 45.98 44.94 45.07 46.03 43.93 45.04 44.99 45.02 46.05 44.03 46.08 45.04 45.01 45.0 43.99 45.07 45.97 44.98 44.04 44.95 43.98 45.02 44.96 45.94 44.98 45.07 45.97 44.02 44.04 44.87 44.96 44.98 44.92 45.01 45.0 46.01 46.13
45.95 45.94 44.06 45.03 45.05 44.98 44.98 44.96 45.04 46.09 45.01 45.07 44.0 44.99 45.95 45.07 45.97 45.01 44.96 44.01 45.01 45.0 44.97 45.11 44.97 46.01 43.96 43.95 46.01 44.99 45.02 44.92 44.0 45.04 44.96 45.02 45.99 45.05 44.93 44.01 44.01 44.99 44.95 44.89 44.08 46.04 44.99 43.94
46.1 45.07 44.11 45.0 45.03 45.94 45.02 44.02 43.98 44.97 44.0 43.97 45.02 44.99 44.94 44.92 45.98 43.95 44.92 44.96 45.01 44.93 43.98 45.05 44.99 45.97 46.07 43.98 44.04 45.06 46.0 45.0 44.96 45.96 44.94 46.01 44.9 45.01 43.96 45.0 45.02 45.05 45.95 46.05 45.1 43.93 44.97 45.05
44.05 44.98 45.04 44.98 44.95 45.92 43.95 43.95 44.95 44.92 47.0 44.97 44.89 45.99 44.99 45.04 44.96 45.04 45.99 44.94 45.92 44.99 45.01 44.95 44.95 44.05 44.97 46.01 45.9 45.0 45.02 45.02 45.0 45.88 45.06 46.03 44.99 45.11 45.07 44.94 44.92 45.09 45.1 44.99 44.97 45.05 46.01 46.03
45.0 45.05 44.98 45.04 43.99 45.04 46.05 45.0 44.96 45.0 44.95 45.08 44.93 45.03 45.12 45.0 44.89 44.97 45.0 44.03 45.03 45.9 44.97 44.98 45.98 44.97 44.97 44.97 45.95 45.05 43.99 44.98 45.96 45.0 44.01 44.97 45.02 44.88 44.04 44.96 45.03 45.94 45.04 43.01 44.95 43.96 44.02 45.01
45.03 44.96 45.04 46.0 44.04 47.08 44.96 44.96 46.03 44.06 44.93 46.07 45.1 45.03 44.99 45.03 44.95 44.0 46.01 44.99 44.98 45.06 44.91 44.01 44.98 45.05 44.93 45.03 43.95 44.96 45.98 45.93 45.01 44.99 44.91 46.07 45.02 45.03 45.07 43.96 44.97 45.98 44.9 44.94 44.0 45.03 45.99 44.93
44.97 44.01 44.97 46.04 45.0 44.01 45.05 45.01 44.97 46.12 43.93 44.95 45.07 44.92 44.89 45.13 45.06 45.0 45.0 44.98 44.98 44.01 45.02 44.99 44.96 43.99 44.97 44.97 44.96 45.0 43.98 45.09 45.95 44.98 44.97 44.96 44.98 44.98 45.0 45.02 45.06 44.99 45.03 44.98 45.02 45.02 45.98 43.96
45.03 45.99 45.02 45.03 45.09 44.99 45.03 45.06 45.97 44.04 45.05 43.98 44.95 43.95 45.09 44.99 45.04 45.03 43.97 45.03 45.03 44.91 45.97 45.0 45.99 45.94 45.91 44.99 45.07 44.96 44.91 44.99 44.01 45.0 44.95 44.98 45.04 45.04 46.07 45.08 45.04 44.96 44.0 45.01 45.01 43.98 45.04 46.06
45.04 45.06 45.0 46.01 44.05 46.05 43.96 45.07 44.93 44.99 45.03 43.98 44.98 44.98 43.98 44.97 45.07 44.99 45.0 43.97 45.06 46.01 44.97 44.98 45.09 43.93 45.04 43.99 44.88 45.13 44.94 45.92 44.04 45.0 43.98 45.06 45.07 44.03 45.06 43.95 45.0 45.09 43.96 44.99 46.06 45.04 46.07 45.05
45.04 44.94 45.09 45.02 45.02 44.94 45.99 43.89 44.96 45.01 44.97 45.04 45.01 44.95 45.01 45.14 43.95 44.08 45.01 44.97 44.99 44.88 44.98 44.97 44.97 46.1 45.0 43.94 45.07 44.93 45.05 45.03 45.06 46.13 45.06 45.07 44.99 46.04 45.03 44.98 44.07 44.05 46.04 43.98 46.07 44.96 45.89 44.97
46.03 45.06 44.98 45.0 45.96 43.94 44.03 44.01 44.97 45.03 45.97 44.97 45.0 46.06 45.03 45.03 45.03 45.03 44.92 44.99 45.04 44.98 45.05 44.01 44.95 45.12 46.01 45.01 45.0 44.01 45.02 44.99 44.99 44.01 45.02 44.05 45.04 45.0 45.04 44.96 45.06 43.98 43.96 45.06 44.96 45.05 46.07 45.01
45.02 45.08 44.05 46.02 45.01 44.92 44.88 44.95 43.89 45.01 44.9 45.08 44.08 46.06 45.98 44.95 43.95 44.99 45.03 44.99 46.01 44.03 44.96 44.93 45.9 44.06 45.98 46.02 45.05 45.04 45.97 44.99 45.09 45.04 45.0 46.09 46.12 44.97 46.03 45.03 45.02 44.96 44.95 45.95 45.09 44.02 44.98 44.98
45.02 45.97 45.0 44.95 45.04 44.95 45.0 45.06 44.99 46.01 45.04 45.06 44.94 45.03 45.01 45.05 44.98 44.99 45.07 45.98 45.02 43.98 44.92 45.09 45.02 44.97 43.91 44.9 44.06 45.03 45.03 45.92 44.97 43.93 45.06 44.1 44.97 45.05 45.01 46.06 44.96 44.95 45.02 45.11 45.04 45.01 45.08 45.01
44.01 44.97 43.99 44.96 44.99 44.96 43.95 45.99 45.0 45.01 43.99 44.98 45.09 44.95 45.01 44.95 45.02 43.98 45.97 44.98 45.95 43.99 45.0 45.04 44.94 44.0 45.0 45.06 45.08 45.04 44.99 45.03 45.98 44.97 46.0 44.98 44.99 44.95 44.01 45.01 46.06 45.05 44.94 44.05 45.04 45.02 45.05 44.95
44.98 46.04 44.02 45.04 46.01 44.01 44.94 44.96 44.97 45.03 46.01 46.09 43.93 44.97 45.03 44.99 45.97 44.91 45.02 44.05 44.03 44.99 44.94 45.0 44.95 44.98 44.97 45.03 44.0 45.02 45.99 45.07 45.03 44.99 45.09 44.99 43.96 44.99 45.01 44.96 44.06 44.1 45.06 45.04 45.06 45.0 46.01 46.07
45.04 43.96 44.96 44.98 46.0 44.14 45.05 44.99 44.95 43.94 45.99 45.01 46.02 46.03 44.95 43.94 45.0 45.98 45.01 45.1 45.07 45.04 45.02 44.06 45.06 44.98 45.0 44.99 46.07 46.08 46.03 44.96 44.0 45.01 45.0 44.91 46.01 45.01 45.05 44.95 44.91 45.92 44.97 45.94 44.97 44.98 45.95 44.93
