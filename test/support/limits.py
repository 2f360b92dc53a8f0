"""The largest values that README.md allows."""
MAX_RECORDS = 100_000  # in a session, counting rivals
MAX_BYTES = 10**13  # in a record, each way
MAX_NUMBER = 2**32 - 1
MAX_NODE = (MAX_NUMBER, MAX_NUMBER)  # a gateway and its boot number
