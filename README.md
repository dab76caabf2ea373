# vcredit

Simulates a server whose cores are shared by many towns' virtual machines.
