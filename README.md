# decay

Averages, event rates and per-key scores that fade with a half-life of your choice.
