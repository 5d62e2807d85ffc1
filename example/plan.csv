file,column,treatment,group,owner,format,placeholders
customers*.csv,id,identifier,customer,,,
customers*.csv,name,name,person,,,
customers*.csv,email,name,email,,,
customers*.csv,born,date,,id,DD/MM/YYYY,
customers*.csv,notes,blank,,,,
orders*.csv,id,identifier,order,customer,,
orders*.csv,customer,identifier,customer,,,
orders*.csv,placed,date,,customer,,
orders*.csv,total,keep,,,,
shipments*.csv,order,identifier,order,,,
shipments*.csv,signed by,name,person,,,
shipments*.csv,arrived,date,,order,,9999-12-31
