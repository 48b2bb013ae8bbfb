"""What the scripts in test/ and slow/ share. It has no checks of its own for the gate to run."""
