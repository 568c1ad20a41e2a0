
2439650451 14763 12 2 2065
