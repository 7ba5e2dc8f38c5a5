# critpath

Runs a graph of simulated build steps on real threads, longest remaining chain first, and prints a
timeline that explains where the workers were idle.
