# neardup

Finds the reviewed contract that each new one resembles, and shows only the passages that differ.
