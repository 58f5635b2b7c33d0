expect alternatives([7, 10, 2600]) == "7, 10 or 2,600"
expect alternatives([1, 2, 3, 4, 5, 6, 7]) == "1, 2, 3, 4, 5 or 2 other numbers"
