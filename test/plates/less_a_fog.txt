46.0 44.0 44.99 44.99 43.99 44.98 44.98 43.98 43.97 44.97 45.97 44.96 44.96 45.96 44.95 44.95 46.95 43.94 45.94 43.94 44.93 45.93 45.93 43.92 44.92 44.92 43.91 44.91 46.91 43.9 43.9 44.9 44.89 45.89 44.89 44.88 44.88 43.88 44.87 43.87 45.87 44.86 44.86 44.86 43.85 45.85 44.85 45.84
45.0 47.0 44.99 43.99 45.99 44.98 42.98 44.98 45.97 45.97 44.97 43.96 44.96 43.96 45.95 44.95 43.95 44.94 43.94 44.94 43.93 44.93 44.93 44.92 43.92 43.92 44.91 44.91 44.91 43.9 45.9 43.9 45.89 43.89 43.89 44.88 44.88 43.88 45.87 43.87 45.87 43.86 45.86 44.86 43.85 44.85 46.85 44.84
45.0 45.0 43.99 43.99 43.99 43.98 44.98 45.98 44.97 44.97 44.97 43.96 44.96 44.96 45.95 45.95 45.95 44.94 45.94 44.94 44.93 44.93 43.93 43.92 43.92 44.92 43.91 45.91 44.91 44.9 44.9 44.9 44.89 44.89 45.89 42.88 45.88 44.88 44.87 44.87 44.87 45.86 44.86 44.86 44.85 44.85 46.85 45.84
45.0 46.0 44.99 43.99 44.99 44.98 43.98 42.98 45.97 44.97 44.97 43.96 44.96 45.96 44.95 44.95 43.95 44.94 43.94 44.94 44.93 45.93 44.93 44.92 44.92 44.92 44.91 43.91 45.91 44.9 44.9 46.9 44.89 44.89 43.89 45.88 43.88 43.88 44.87 43.87 43.87 45.86 44.86 44.86 44.85 44.85 44.85 43.84
46.0 44.0 43.99 44.99 44.99 43.98 44.98 44.98 43.97 44.97 44.97 45.96 43.96 44.96 44.95 43.95 43.95 44.94 43.94 44.94 45.93 43.93 45.93 47.92 44.92 44.92 44.91 42.91 43.91 45.9 44.9 44.9 44.89 44.89 44.89 43.88 44.88 44.88 43.87 43.87 44.87 46.86 45.86 45.86 44.85 44.85 44.85 45.84
45.0 44.0 45.99 45.99 44.99 43.98 44.98 44.98 44.97 44.97 44.97 43.96 46.96 43.96 44.95 44.95 44.95 43.94 43.94 43.94 45.93 43.93 43.93 45.92 44.92 45.92 44.91 44.91 43.91 45.9 44.9 43.9 44.89 44.89 45.89 46.88 44.88 45.88 43.87 44.87 43.87 44.86 44.86 44.86 44.85 44.85 43.85 44.84
45.0 45.0 45.99 44.99 45.99 42.98 44.98 45.98 44.97 43.97 44.97 45.96 45.96 43.96 44.95 44.95 45.95 44.94 44.94 44.94 44.93 44.93 45.93 44.92 43.92 44.92 43.91 44.91 44.91 43.9 43.9 46.9 44.89 45.89 43.89 44.88 45.88 45.88 44.87 43.87 43.87 44.86 45.86 44.86 44.85 44.85 44.85 44.84
45.0 45.0 43.99 45.99 45.99 46.98 44.98 44.98 43.97 45.97 45.97 43.96 45.96 44.96 43.95 44.95 44.95 44.94 44.94 44.94 43.93 46.93 45.93 43.92 44.92 44.92 44.91 45.91 45.91 43.9 44.9 43.9 44.89 44.89 44.89 44.88 44.88 44.88 45.87 44.87 44.87 44.86 45.86 45.86 45.85 44.85 45.85 44.84
44.0 45.0 44.99 43.99 45.99 44.98 44.98 44.98 43.97 44.97 44.97 43.96 44.96 43.96 43.95 43.95 44.95 43.94 44.94 44.94 43.93 44.93 45.93 45.92 45.92 44.92 43.91 45.91 45.91 44.9 44.9 44.9 44.89 44.89 45.89 44.88 43.88 44.88 44.87 43.87 45.87 46.86 43.86 45.86 44.85 44.85 44.85 44.84
46.0 45.0 44.99 44.99 43.99 44.98 43.98 45.98 43.97 44.97 43.97 43.96 44.96 44.96 45.95 45.95 43.95 43.94 45.94 45.94 44.93 43.93 45.93 43.92 44.92 43.92 44.91 44.91 44.91 43.9 44.9 43.9 44.89 44.89 46.89 44.88 42.88 44.88 45.87 44.87 44.87 44.86 45.86 45.86 45.85 43.85 44.85 43.84
45.0 45.0 43.99 44.99 45.99 43.98 44.98 44.98 44.97 43.97 45.97 44.96 44.96 44.96 46.95 43.95 44.95 44.94 45.94 44.94 45.93 44.93 46.93 44.92 44.92 44.92 44.91 44.91 44.91 45.9 44.9 44.9 45.89 44.89 45.89 44.88 44.88 44.88 44.87 44.87 44.87 44.86 45.86 44.86 43.85 44.85 46.85 43.84
45.0 45.0 44.99 44.99 44.99 44.98 45.98 43.98 44.97 43.97 44.97 45.96 44.96 45.96 44.95 44.95 44.95 44.94 45.94 44.94 43.93 44.93 44.93 45.92 44.92 44.92 43.91 44.91 44.91 44.9 43.9 44.9 44.89 43.89 44.89 45.88 42.88 44.88 44.87 43.87 43.87 44.86 44.86 43.86 43.85 45.85 44.85 44.84
43.0 45.0 44.99 45.99 43.99 43.98 44.98 44.98 44.97 43.97 45.97 44.96 44.96 43.96 44.95 44.95 44.95 43.94 43.94 43.94 44.93 45.93 44.93 46.92 45.92 45.92 45.91 44.91 43.91 44.9 44.9 44.9 44.89 45.89 44.89 42.88 44.88 44.88 44.87 43.87 44.87 45.86 44.86 46.86 44.85 45.85 44.85 45.84
44.0 45.0 43.99 44.99 44.99 43.98 44.98 43.98 44.97 45.97 44.97 44.96 44.96 43.96 44.95 44.95 44.95 43.94 43.94 44.94 43.93 44.93 44.93 45.92 45.92 44.92 44.91 44.91 44.91 44.9 43.9 44.9 45.89 44.89 45.89 45.88 44.88 43.88 44.87 44.87 45.87 44.86 45.86 44.86 44.85 43.85 44.85 45.84
45.0 45.0 43.99 44.99 44.99 45.98 45.98 44.98 43.97 44.97 44.97 44.96 45.96 44.96 44.95 43.95 44.95 43.94 44.94 44.94 45.93 44.93 45.93 44.92 44.92 44.92 44.91 44.91 44.91 44.9 43.9 43.9 44.89 43.89 44.89 45.88 44.88 45.88 43.87 43.87 46.87 44.86 45.86 43.86 43.85 44.85 44.85 44.84
45.0 45.0 44.99 44.99 44.99 44.98 44.98 43.98 45.97 44.97 45.97 44.96 44.96 44.96 45.95 43.95 44.95 45.94 44.94 44.94 45.93 44.93 44.93 45.92 44.92 44.92 43.91 43.91 43.91 45.9 44.9 45.9 44.89 44.89 44.89 44.88 43.88 44.88 45.87 44.87 45.87 44.86 44.86 44.86 45.85 45.85 43.85 45.84
45.0 45.0 43.99 45.99 44.99 44.98 44.98 45.98 45.97 45.97 45.97 44.96 43.96 44.96 44.95 45.95 44.95 45.94 43.94 44.94 43.93 44.93 44.93 44.92 44.92 44.92 44.91 43.91 44.91 45.9 43.9 43.9 43.89 44.89 45.89 45.88 45.88 45.88 43.87 45.87 44.87 43.86 44.86 45.86 44.85 45.85 44.85 44.84
45.0 45.0 45.99 45.99 43.99 44.98 44.98 44.98 44.97 45.97 45.97 44.96 45.96 45.96 44.95 43.95 43.95 44.94 44.94 45.94 44.93 43.93 43.93 45.92 43.92 43.92 45.91 45.91 43.91 44.9 44.9 44.9 44.89 45.89 44.89 43.88 45.88 44.88 43.87 45.87 44.87 45.86 44.86 43.86 44.85 43.85 44.85 44.84
45.0 43.0 44.99 45.99 44.99 43.98 44.98 45.98 44.97 45.97 43.97 44.96 44.96 44.96 44.95 44.95 44.95 44.94 44.94 44.94 46.93 45.93 43.93 45.92 44.92 45.92 44.91 44.91 43.91 46.9 44.9 43.9 44.89 44.89 43.89 44.88 44.88 43.88 46.87 44.87 43.87 44.86 44.86 44.86 45.85 43.85 44.85 44.84
44.0 46.0 44.99 44.99 45.99 44.98 45.98 45.98 44.97 44.97 45.97 45.96 43.96 43.96 44.95 44.95 44.95 44.94 44.94 43.94 46.93 44.93 44.93 44.92 44.92 44.92 44.91 45.91 44.91 43.9 44.9 45.9 44.89 44.89 45.89 43.88 45.88 44.88 44.87 44.87 44.87 43.86 44.86 43.86 44.85 44.85 44.85 44.84
45.0 44.0 44.99 43.99 44.99 44.98 43.98 44.98 46.97 44.97 44.97 45.96 43.96 46.96 45.95 44.95 44.95 43.94 43.94 45.94 45.93 44.93 44.93 44.92 44.92 43.92 45.91 44.91 44.91 44.9 44.9 43.9 44.89 44.89 44.89 44.88 45.88 45.88 45.87 44.87 45.87 44.86 44.86 43.86 44.85 45.85 42.85 45.84
45.0 45.0 44.99 44.99 45.99 45.98 44.98 43.98 44.97 43.97 44.97 45.96 45.96 44.96 45.95 44.95 42.95 43.94 44.94 45.94 44.93 43.93 44.93 44.92 43.92 43.92 43.91 44.91 45.91 44.9 43.9 45.9 44.89 44.89 45.89 44.88 45.88 44.88 43.87 43.87 43.87 44.86 44.86 45.86 44.85 46.85 44.85 44.84
44.0 45.0 43.99 44.99 44.99 43.98 44.98 44.98 45.97 43.97 43.97 43.96 44.96 45.96 44.95 43.95 44.95 44.94 45.94 44.94 44.93 43.93 44.93 43.92 43.92 45.92 45.91 44.91 44.91 44.9 44.9 43.9 45.89 44.89 44.89 44.88 43.88 44.88 44.87 44.87 45.87 45.86 46.86 44.86 45.85 43.85 43.85 45.84
46.0 45.0 44.99 45.99 43.99 44.98 44.98 44.98 44.97 44.97 43.97 44.96 44.96 44.96 44.95 44.95 43.95 44.94 43.94 43.94 43.93 45.93 45.93 44.92 44.92 44.92 44.91 45.91 44.91 45.9 46.9 43.9 45.89 45.89 44.89 44.88 43.88 43.88 45.87 44.87 44.87 44.86 44.86 43.86 44.85 45.85 44.85 45.84
45.0 44.0 43.99 44.99 44.99 43.98 44.98 44.98 43.97 44.97 43.97 44.96 42.96 44.96 44.95 44.95 44.95 44.94 44.94 44.94 44.93 44.93 44.93 44.92 44.92 45.92 45.91 44.91 44.91 43.9 44.9 44.9 45.89 44.89 45.89 43.88 44.88 43.88 44.87 43.87 45.87 44.86 44.86 45.86 44.85 44.85 44.85 44.84
44.0 44.0 45.99 44.99 43.99 44.98 44.98 44.98 45.97 44.97 44.97 43.96 44.96 45.96 45.95 45.95 43.95 46.94 44.94 44.94 45.93 43.93 44.93 44.92 44.92 44.92 44.91 44.91 45.91 45.9 44.9 44.9 45.89 43.89 45.89 44.88 45.88 43.88 44.87 44.87 44.87 44.86 44.86 44.86 45.85 43.85 44.85 44.84
45.0 45.0 44.99 44.99 43.99 45.98 44.98 44.98 44.97 43.97 45.97 44.96 45.96 45.96 44.95 43.95 44.95 44.94 43.94 45.94 44.93 44.93 45.93 45.92 44.92 44.92 43.91 45.91 45.91 44.9 43.9 44.9 44.89 45.89 44.89 43.88 43.88 43.88 45.87 44.87 44.87 44.86 43.86 43.86 44.85 44.85 43.85 45.84
45.0 45.0 44.99 44.99 44.99 44.98 43.98 45.98 43.97 45.97 44.97 43.96 44.96 45.96 43.95 44.95 45.95 44.94 42.94 44.94 43.93 45.93 44.93 43.92 44.92 44.92 44.91 44.91 43.91 44.9 44.9 44.9 43.89 44.89 44.89 45.88 44.88 44.88 44.87 44.87 43.87 44.86 45.86 45.86 43.85 43.85 43.85 44.84
45.0 45.0 44.99 45.99 44.99 43.98 45.98 43.98 44.97 43.97 45.97 45.96 44.96 43.96 45.95 43.95 44.95 45.94 43.94 45.94 46.93 43.93 44.93 43.92 46.92 43.92 43.91 45.91 42.91 44.9 45.9 44.9 44.89 44.89 45.89 44.88 44.88 42.88 43.87 44.87 44.87 44.86 43.86 42.86 45.85 45.85 43.85 44.84
45.0 45.0 45.99 43.99 44.99 44.98 43.98 44.98 44.97 45.97 44.97 42.96 43.96 44.96 45.95 45.95 44.95 44.94 45.94 43.94 45.93 43.93 44.93 44.92 44.92 43.92 44.91 44.91 43.91 45.9 43.9 43.9 44.89 44.89 43.89 44.88 43.88 44.88 44.87 44.87 44.87 43.86 44.86 43.86 44.85 45.85 45.85 45.84
45.0 45.0 44.99 44.99 43.99 45.98 43.98 44.98 44.97 44.97 45.97 45.96 45.96 45.96 44.95 44.95 44.95 44.94 45.94 43.94 44.93 43.93 43.93 42.92 43.92 43.92 44.91 44.91 45.91 44.9 44.9 43.9 44.89 45.89 45.89 44.88 44.88 44.88 44.87 44.87 44.87 45.86 44.86 43.86 45.85 44.85 43.85 44.84
45.0 46.0 45.99 45.99 43.99 44.98 43.98 44.98 43.97 45.97 43.97 44.96 43.96 45.96 45.95 44.95 43.95 44.94 43.94 44.94 44.93 44.93 45.93 44.92 45.92 44.92 43.91 45.91 46.91 44.9 43.9 44.9 44.89 43.89 43.89 44.88 44.88 44.88 43.87 45.87 44.87 46.86 45.86 44.86 44.85 44.85 44.85 45.84
46.0 46.0 44.99 44.99 45.99 44.98 44.98 44.98 43.97 43.97 44.97 45.96 44.96 44.96 45.95 43.95 44.95 44.94 44.94 46.94 43.93 45.93 43.93 44.92 44.92 43.92 44.91 45.91 44.91 43.9 44.9 43.9 44.89 44.89 45.89 44.88 44.88 45.88 43.87 43.87 43.87 45.86 44.86 44.86 44.85 44.85 45.85 45.84
46.0 46.0 43.99 44.99 44.99 45.98 43.98 45.98 43.97 45.97 44.97 45.96 42.96 44.96 45.95 44.95 45.95 44.94 44.94 43.94 44.93 44.93 44.93 44.92 44.92 45.92 43.91 43.91 45.91 44.9 45.9 44.9 43.89 44.89 44.89 44.88 45.88 44.88 44.87 43.87 43.87 44.86 44.86 44.86 43.85 45.85 45.85 42.84
46.0 44.0 43.99 44.99 45.99 45.98 44.98 43.98 43.97 44.97 43.97 43.96 44.96 44.96 44.95 44.95 45.95 43.94 44.94 44.94 44.93 44.93 43.93 44.92 44.92 45.92 45.91 43.91 43.91 44.9 45.9 44.9 43.89 45.89 44.89 45.88 44.88 45.88 43.87 44.87 44.87 43.86 45.86 45.86 44.85 42.85 43.85 44.84
44.0 45.0 44.99 44.99 44.99 45.98 43.98 43.98 44.97 44.97 46.97 44.96 45.96 45.96 43.95 44.95 44.95 44.94 45.94 44.94 45.93 44.93 44.93 43.92 44.92 43.92 44.91 46.91 45.91 44.9 44.9 44.9 44.89 45.89 44.89 45.88 44.88 45.88 43.87 44.87 44.87 44.86 44.86 44.86 43.85 43.85 46.85 45.84
44.0 45.0 44.99 44.99 43.99 44.98 45.98 44.98 44.97 44.97 44.97 44.96 44.96 45.96 44.95 45.95 44.95 44.94 44.94 43.94 44.93 45.93 44.93 45.92 45.92 44.92 44.91 45.91 45.91 44.9 43.9 45.9 45.89 44.89 43.89 44.88 43.88 44.88 43.87 44.87 43.87 45.86 43.86 42.86 43.85 42.85 43.85 45.84
45.0 44.0 44.99 46.99 42.99 46.98 44.98 44.98 45.97 42.97 44.97 45.96 44.96 44.96 44.95 43.95 44.95 42.94 45.94 44.94 44.93 44.93 44.93 42.92 43.92 44.92 43.91 44.91 43.91 44.9 46.9 45.9 44.89 44.89 44.89 45.88 44.88 44.88 45.87 43.87 44.87 45.86 44.86 43.86 42.85 43.85 45.85 44.84
46.0 44.0 45.99 45.99 44.99 43.98 44.98 44.98 44.97 45.97 43.97 44.96 44.96 44.96 43.95 44.95 44.95 43.94 44.94 45.94 45.93 43.93 44.93 44.92 44.92 43.92 44.91 44.91 44.91 45.9 42.9 44.9 45.89 44.89 44.89 43.88 44.88 44.88 44.87 44.87 43.87 44.86 45.86 44.86 44.85 43.85 45.85 43.84
45.0 46.0 45.99 43.99 44.99 44.98 45.98 44.98 45.97 43.97 44.97 43.96 44.96 43.96 44.95 44.95 44.95 44.94 43.94 44.94 44.93 44.93 45.93 44.92 46.92 45.92 45.91 44.91 43.91 44.9 43.9 44.9 43.89 45.89 44.89 44.88 44.88 44.88 45.87 44.87 44.87 44.86 43.86 44.86 44.85 43.85 45.85 45.84
45.0 45.0 45.99 45.99 43.99 45.98 43.98 44.98 45.97 45.97 44.97 43.96 44.96 45.96 43.95 44.95 43.95 44.94 45.94 43.94 43.93 45.93 43.93 45.92 44.92 43.92 43.91 43.91 44.91 44.9 44.9 45.9 43.89 44.89 43.89 44.88 44.88 43.88 44.87 43.87 44.87 45.86 43.86 44.86 45.85 44.85 45.85 44.84
45.0 45.0 44.99 44.99 44.99 44.98 45.98 43.98 44.97 44.97 45.97 44.96 44.96 44.96 44.95 44.95 43.95 43.94 44.94 43.94 44.93 43.93 43.93 44.92 43.92 45.92 44.91 43.91 44.91 44.9 43.9 44.9 44.89 46.89 44.89 44.88 44.88 45.88 43.87 43.87 43.87 43.86 45.86 43.86 45.85 44.85 45.85 44.84
46.0 45.0 43.99 44.99 45.99 43.98 43.98 43.98 44.97 44.97 45.97 44.96 44.96 46.96 44.95 44.95 44.95 44.94 44.94 44.94 44.93 44.93 44.93 43.92 44.92 44.92 45.91 43.91 44.91 43.9 44.9 44.9 44.89 43.89 44.89 43.88 44.88 44.88 44.87 43.87 44.87 43.86 43.86 44.86 44.85 44.85 45.85 44.84
45.0 45.0 43.99 45.99 44.99 44.98 44.98 44.98 43.97 45.97 44.97 44.96 43.96 45.96 45.95 44.95 43.95 45.94 44.94 43.94 45.93 43.93 44.93 44.92 45.92 43.92 45.91 45.91 44.91 44.9 45.9 44.9 43.89 44.89 44.89 45.88 45.88 44.88 45.87 44.87 44.87 44.86 44.86 45.86 44.85 43.85 44.85 44.84
44.0 46.0 44.99 44.99 44.99 44.98 44.98 44.98 44.97 45.97 44.97 44.96 44.96 45.96 43.95 44.95 44.95 44.94 44.94 45.94 44.93 43.93 44.93 44.92 44.92 45.92 43.91 44.91 43.91 44.9 43.9 45.9 44.89 43.89 44.89 43.88 45.88 44.88 43.87 45.87 45.87 44.86 45.86 44.86 43.85 44.85 44.85 44.84
44.0 45.0 43.99 44.99 44.99 44.98 43.98 45.98 44.97 45.97 42.97 44.96 44.96 44.96 44.95 44.95 43.95 43.94 45.94 43.94 45.93 43.93 44.93 44.92 44.92 43.92 44.91 44.91 44.91 44.9 45.9 43.9 45.89 43.89 45.89 44.88 44.88 44.88 43.87 44.87 45.87 44.86 45.86 43.86 43.85 44.85 44.85 44.84
45.0 47.0 43.99 44.99 45.99 43.98 44.98 45.98 44.97 44.97 45.97 45.96 43.96 44.96 44.95 44.95 45.95 44.94 44.94 43.94 43.93 43.93 45.93 44.92 44.92 45.92 43.91 44.91 43.91 45.9 46.9 44.9 44.89 44.89 44.89 44.88 43.88 44.88 43.87 44.87 43.87 43.86 44.86 44.86 44.85 44.85 46.85 45.84
45.0 44.0 43.99 44.99 45.99 43.98 44.98 44.98 43.97 43.97 45.97 44.96 46.96 45.96 45.95 43.95 43.95 45.94 44.94 44.94 44.93 44.93 44.93 43.92 44.92 44.92 43.91 44.91 45.91 45.9 45.9 43.9 43.89 44.89 44.89 45.88 45.88 43.88 44.87 44.87 44.87 45.86 44.86 45.86 44.85 44.85 45.85 43.84
