{"id":"a078f045-ac11-4401-b389-b50f268a2a64","place":"/meteors/1#first account","path":"/meteors/1","key":"1[]","presets":[],"changes":[[["place"],"{\"kind\":\"text\",\"isOptional\":false,\"names\":[],\"parts\":[],\"rowKey\":null,\"hasPassword\":false}",[0,"","",null,false,[]],[0,"Northam","Northam",null,false,[]]],[["story"],"{\"kind\":\"text\",\"isOptional\":false,\"names\":[],\"parts\":[],\"rowKey\":null,\"hasPassword\":false}",[0,"","",null,false,[]],[0,"Half a story","Half a story",null,false,[]]],[["details"],"{\"kind\":\"list\",\"isOptional\":false,\"names\":[],\"parts\":[{\"kind\":\"parsed\",\"isOptional\":false,\"names\":[],\"parts\":[],\"rowKey\":null,\"hasPassword\":false}],\"rowKey\":null,\"hasPassword\":false}",[0,"","",null,false,[]],[0,"","",null,false,[[0,"sparks","sparks",null,false,[]]]]]],"fields":{"place":[{"label":"Where were you?","text":"Northam"}],"story":[{"label":"What happened?","text":"Half a story"}],"details":[{"label":"In the sky","text":"Sparks"}]},"changedAt":1803891600254}