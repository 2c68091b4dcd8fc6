// Shadows memory that's shared by a simulated processor and devices, and catches missing cache
// flushes and buffers that are touched during a transfer.

pub module
