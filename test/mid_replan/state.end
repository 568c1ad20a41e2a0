
3316282510 16105 6 4 10474
