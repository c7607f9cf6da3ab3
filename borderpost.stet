// Simulates trucks and their papers at a border post that two countries share.
