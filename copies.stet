// Computes which disks should hold an object's copies, with no table of objects.
