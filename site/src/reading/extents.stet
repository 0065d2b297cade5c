// Finds how much of something a line would drop, as the nights of "3 nights for 2 at $90 a night".
