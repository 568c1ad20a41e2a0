
2293883275 13207 11 2 2263
