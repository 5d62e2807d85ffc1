id,name,email,born,notes
C-1001,Margaret O'Neil,m.oneil@example.com,29/02/1984,"Ring first, ask for Peggy"
C-1002,Zoë Schwartz,zoe77@example.org,03/11/1977,
