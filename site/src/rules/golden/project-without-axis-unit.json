{"limits":{"temperatures":{"points":[0,200]},"charges":{"points":[0,1000]},"rows":[[{"current":70,"is_locked":true},{"current":100,"is_locked":false}],[{"current":200,"is_locked":false},{"current":200,"is_locked":false}]]},"ceiling":{"temperatures":{"points":[0,100,200]},"charges":{"points":[0,1000]},"rows":[[200,200],[300,300],[1000,1000]]},"step":20,"slack":20,"allowances":{"temperature":20,"charge":30,"margin":50}}
