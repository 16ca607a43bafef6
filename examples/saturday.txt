# Saturday's meal service
role driver: 1
role first aider: 1
role cook: 3

volunteer Ann: 90%, driver, first aider
volunteer Bo: 85%, cook, rides with Ann
volunteer Cy: 80%, cook, first aider
volunteer Dev: 75%, driver, cook
volunteer Eve: 9/10, cook
volunteer Femi: 70%, cook, rides with Dev
volunteer Gus: 60%, first aider

reserve Hana: 80%, cook, driver
reserve Ian: 95%, cook, rides with Ann
reserve Jo: 90%, first aider
