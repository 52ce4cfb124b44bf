{"id":"52c57baa-4e96-4337-bbae-861cb1934391","place":"/threads/THREAD#reply","path":"/threads/THREAD","key":"THREAD[]","presets":[],"changes":[[["ticked"],"{\"kind\":\"list\",\"isOptional\":false,\"names\":[],\"parts\":[{\"kind\":\"text\",\"isOptional\":false,\"names\":[],\"parts\":[],\"rowKey\":null,\"hasPassword\":false}],\"rowKey\":null,\"hasPassword\":false}",[0,"","",null,false,[]],[0,"","",null,false,[[0,"Least Flycatcher (HY)","Least Flycatcher (HY)",null,false,[]],[0,"Willow Flycatcher","Willow Flycatcher",null,false,[]]]]],[["evidence"],"{\"kind\":\"parsed\",\"isOptional\":false,\"names\":[],\"parts\":[],\"rowKey\":null,\"hasPassword\":false}",[0,"","",null,false,[]],[0,"wing_length","wing_length",null,false,[]]],[["reason"],"{\"kind\":\"text\",\"isOptional\":false,\"names\":[],\"parts\":[],\"rowKey\":null,\"hasPassword\":false}",[0,"","",null,false,[]],[0,"Too short","Too short",null,false,[]]],[["begun_at"],"{\"kind\":\"number\",\"isOptional\":true,\"names\":[],\"parts\":[],\"rowKey\":null,\"hasPassword\":false}",[5,"","",null,false,[]],[1,"0","0",null,false,[]]]],"fields":{"ticked":[{"label":"It can't have been","text":"Least Flycatcher (HY)"},{"label":"It can't have been","text":"Willow Flycatcher"}],"evidence":[{"label":"Going by","text":"Wing length"}],"reason":[{"label":"Your reason","text":"Too short"}]},"changedAt":1803891600792}
