# Channels due for a split

An HTTP team messaging service that notices when one channel serves separate audiences, proposes a
better division, and measures it against past reading.
