file,column,treatment,group,owner,format,placeholders
customers*.csv,id,identifier,customer,,C-*,
customers*.csv,name,name,person,,,
customers*.csv,email,name,email,,*.com|*.org,
customers*.csv,card,luhn,card,,4*|51*,NULL
customers*.csv,iban,iban,account,,,NULL
customers*.csv,born,date,,id,DD/MM/YYYY,
customers*.csv,notes,blank,,,,
orders*.csv,id,identifier,order,customer,,
orders*.csv,customer,identifier,customer,,,NULL
orders*.csv,placed,date,,customer,,
orders*.csv,total,keep,,,,
shipments*.csv,order,identifier,order,,,
shipments*.csv,signed by,name,person,,,
shipments*.csv,arrived,date,,order,,9999-12-31
