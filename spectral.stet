// Spectral clustering: finds groups of any shape by cutting the weak links between them.

pub module
