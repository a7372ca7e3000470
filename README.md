# Live Beat Predictor

A library for C++ players that listens to streaming music and announces beats slightly ahead of time.
