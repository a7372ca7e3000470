// Listens to streaming music, and announces its beats slightly ahead of time.
