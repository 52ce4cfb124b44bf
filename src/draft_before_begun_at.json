{"id":"8784984e-74ad-40a6-891b-5b29bbe82635","place":"/threads/THREAD#reply","path":"/threads/THREAD","key":"THREAD[]","presets":[],"changes":[[["ticked"],"{\"kind\":\"list\",\"isOptional\":false,\"names\":[],\"parts\":[{\"kind\":\"text\",\"isOptional\":false,\"names\":[],\"parts\":[],\"rowKey\":null,\"hasPassword\":false}],\"rowKey\":null,\"hasPassword\":false}",[0,"","",null,false,[]],[0,"","",null,false,[[0,"Willow Flycatcher","Willow Flycatcher",null,false,[]]]]],[["evidence"],"{\"kind\":\"parsed\",\"isOptional\":false,\"names\":[],\"parts\":[],\"rowKey\":null,\"hasPassword\":false}",[0,"","",null,false,[]],[0,"wing_length","wing_length",null,false,[]]],[["reason"],"{\"kind\":\"text\",\"isOptional\":false,\"names\":[],\"parts\":[],\"rowKey\":null,\"hasPassword\":false}",[0,"","",null,false,[]],[0,"Too short","Too short",null,false,[]]]],"fields":{"ticked":[{"label":"It can't have been","text":"Willow Flycatcher"}],"evidence":[{"label":"Going by","text":"Wing length"}],"reason":[{"label":"Your reason","text":"Too short"}]},"changedAt":1803891600687}
