particles 80f71361c93da8c0
grid ee7660fb2c067435
patches f7baa259cd1a151b
tables 9723b46a37616d1f
small 5cacea40e61f5b33
