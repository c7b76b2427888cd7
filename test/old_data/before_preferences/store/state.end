
324659562 36670 52 2 6198
