room,floor,bed,bunk
Tembo,ground,1,low
Tembo,ground,2,high
Tembo,ground,3,low
Tembo,ground,4,high
Twiga,ground,1,low
Twiga,ground,2,low
Simba,1,1,low
Simba,1,2,high
Simba,1,3,low
Simba,1,4,high
Simba,1,5,low
Simba,1,6,high
Chui,1,1,low
Chui,1,2,high
Chui,1,3,low
