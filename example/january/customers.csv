id,name,email,card,iban,born,notes
C-1001,Margaret O'Neil,m.oneil@example.com,4111111111111111,DE89370400440532013000,29/02/1984,"Ring first, ask for Peggy"
C-1002,Zoë Schwartz,zoe77@example.org,5105 1051 0510 5101,NULL,03/11/1977,
