expect ranges([4]) == "4"
expect ranges([0, 2, 3, 4, 9, 10]) == "0 or 2 to 4 or 9 to 10"
