part of samples
