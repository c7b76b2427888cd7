
528619759 28735 40 2 5268
