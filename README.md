# Mixed version event broker

A TCP broker that hands each subscriber a topic's events in the record version that it declared.
