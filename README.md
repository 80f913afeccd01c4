# Pruning Near Power Lines

A full-screen terminal program for sketching a tree beside a power line and trying cuts on it.
Build it with `stet build`, and run `tmp/main`.
