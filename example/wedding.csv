path,time,camera
canon/IMG_0412.CR3,2026-06-20 13:58:10,Canon R5
canon/IMG_0412.JPG,2026-06-20 13:58:10,Canon R5
canon/IMG_0412.CR3.xmp,,
canon/IMG_0413.CR3,2026-06-20 14:10:00.1,Canon R5
canon/IMG_0414.CR3,2026-06-20 14:10:00.4,Canon R5
nikon/DSC_7001.NEF,2026-06-20 13:05:30,Nikon Z6
nikon/DSC_7002.NEF,2026-06-20 17:30:00,Nikon Z6
fuji/DSCF0088.RAF,2026-06-20 14:12:13.2,Fuji X100
fuji/DSCF0089.RAF,2026-06-20 18:31:00,Fuji X100
shot list.txt,,
