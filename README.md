# Driver Rest Prompter
A library for a C dispatch daemon. It tracks a truck driver's overlapping driving and rest limits,
and says which upcoming stopping place is the last one within reach.
