// A gap of 18°F is one of 10°C, but a temperature of 18°F is below freezing.
