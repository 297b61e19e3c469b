// Alpha compositing and blend modes, one pixel at a time, over any channel type.

pub module

part channel, colour
