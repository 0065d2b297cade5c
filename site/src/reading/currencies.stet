// Reads which currency a dollar sign means, as in "C$50", "CAD $50" and "$50 CAD".
