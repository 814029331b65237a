# What the backup utility's functions do with the strings that they're given.
display: alert, confirm, *.setText, addButton(2)
logging: log, console.log
keys: getSetting
translate: tr
