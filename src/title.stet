// The titles that the program makes from the start of a name.
