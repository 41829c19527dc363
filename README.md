# peakfit

Fits peaks to a spectrum, in the terminal.
