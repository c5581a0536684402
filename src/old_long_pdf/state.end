
3217153007 9408 12 2 3830
