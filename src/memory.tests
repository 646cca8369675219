expect members([0b1000_1001, 0b110], 10) == [0, 3, 7, 9]
