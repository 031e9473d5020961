# name, role (1 researcher, 2 archivist) and token. These tokens are for the demo only.
asha 1 demo-token-for-asha
meera 2 demo-token-for-meera
