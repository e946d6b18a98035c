textarea { width: 100%; height: 45dvh; max-height: none; white-space: pre }
