# Where the Copies Go

A library for C that computes which disks should hold an object's copies, from a weighted map of rooms, racks and machines.
