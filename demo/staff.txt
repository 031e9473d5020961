# name, role (1 researcher, 2 archivist, 3 operator) and token. These tokens are for the demo only.
asha 1 demo-token-for-asha
meera 2 demo-token-for-meera
kiran 3 demo-token-for-kiran
