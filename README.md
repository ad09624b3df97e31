# once

An optimizer that removes repeated calculations from a small program by lazy code motion.
So far it reads a program, such as examples/diamond.txt, and prints it back.
