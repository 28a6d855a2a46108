# Fusion Pulse Day Clock

Times a day of experimental pulses around cooling waits, rolling duty limits and hall access, and shows what still fits before the shift ends.
