# Sensor Timestamp Restorer
A library for C that gives buffered sensor samples trustworthy times. SPEC.md says what it's for.
