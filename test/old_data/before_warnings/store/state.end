
4228368270 23385 25 2 6332
